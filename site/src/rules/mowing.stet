// Whether she mows her glades in a tick. She always does while a pasture is being played.
//
// Unmown ticks are only for saves from before there were glades. A save has no trees in it, so its
// forest is grown again from the first dusk, and mowing in those years would grow another one. She
// mows from the moment that such a save is reopened, or from wherever it's gone back to.
//
// So every try is some unmown ticks, usually none, and then mown ones. That's told in three ways:
// - A single tick is given its Mowing.
// - A Try has `mown_from`, its first mown tick, which stays put as time goes on.
// - A save has `mown_ticks`, which counts back from the try's end. An old save has no such field,
//   which reads as 0, and so none of it is mown. Counted from the start, 0 would mow all of it.

pub type Mowing = mown | unmown
