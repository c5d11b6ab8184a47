// Each fruit has one color, which its seeds, its trees and the bats that carry it all show.
// style.css has the same five, for the panels.
import shading { Rgb, srgb }
import ../rules/fruit { Fruit }

table hex_of(kind: Fruit) -> u32 {
  :guava    => 0xff7d8c
  :mango    => 0xffb53d
  :palm     => 0xb4e04a
  :cecropia => 0x62e0d2
  :fig      => 0xb583f5
}

const fruit_colors: List<Rgb> = Fruit.all.map(kind => srgb(hex_of(kind)))

pub fn of_fruit(kind: Fruit) -> Rgb { fruit_colors[Int(kind)] }
