// Saves as the page has written them, which have to go on opening.

// Two of her saplings in year 7, with all nine in year 5 as the earlier try. It's from before there
// were glades.
pub const two_against_nine: Text = [
  `{"seed":1,"current":{"plantings":[`,
  `{"tick":0,"at":{"x":450,"y":470},"fruit":"mango"},`,
  `{"tick":0,"at":{"x":1160,"y":560},"fruit":"fig"}`,
  `],"tick":40320,"is_left_to_her":false},"earlier":{"plantings":[`,
  `{"tick":0,"at":{"x":450,"y":470},"fruit":"mango"},`,
  `{"tick":0,"at":{"x":1160,"y":560},"fruit":"fig"},`,
  `{"tick":4160,"at":{"x":900,"y":420},"fruit":"palm"},`,
  `{"tick":5840,"at":{"x":660,"y":260},"fruit":"guava"},`,
  `{"tick":7520,"at":{"x":700,"y":620},"fruit":"guava"},`,
  `{"tick":9200,"at":{"x":900,"y":140},"fruit":"mango"},`,
  `{"tick":10880,"at":{"x":700,"y":20},"fruit":"cecropia"},`,
  `{"tick":14240,"at":{"x":620,"y":900},"fruit":"fig"},`,
  `{"tick":20960,"at":{"x":860,"y":860},"fruit":"guava"}`,
  `],"tick":26880,"is_left_to_her":true}}`,
].join("")

// The same two tries, as they go with glades.
pub const mown_two_against_nine: Text = [
  `{"seed":1,"current":{"plantings":[`,
  `{"tick":0,"at":{"x":450,"y":470},"fruit":"mango"},`,
  `{"tick":0,"at":{"x":1160,"y":560},"fruit":"fig"}`,
  `],"tick":40320,"is_left_to_her":false,"mown_ticks":40320},"earlier":{"plantings":[`,
  `{"tick":0,"at":{"x":450,"y":470},"fruit":"mango"},`,
  `{"tick":0,"at":{"x":1160,"y":560},"fruit":"fig"},`,
  `{"tick":4160,"at":{"x":740,"y":460},"fruit":"palm"},`,
  `{"tick":5840,"at":{"x":900,"y":700},"fruit":"guava"},`,
  `{"tick":7520,"at":{"x":980,"y":340},"fruit":"guava"},`,
  `{"tick":9200,"at":{"x":580,"y":220},"fruit":"mango"},`,
  `{"tick":10880,"at":{"x":780,"y":20},"fruit":"cecropia"},`,
  `{"tick":14240,"at":{"x":1060,"y":60},"fruit":"fig"},`,
  `{"tick":20960,"at":{"x":940,"y":980},"fruit":"guava"}`,
  `],"tick":26880,"is_left_to_her":true,"mown_ticks":26880}}`,
].join("")
