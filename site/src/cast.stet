// Who the toddlers are, from left to right. Each one's raincoat matches its sand.
import ./layout { Child }

pub type Costume = ladybird | fox | duck | frog | dinosaur | shark | bear | unicorn | rabbit
pub type Quirk = freckles | glasses | dummy | one_tooth | plaster

pub table Character | called: Str | costume: Costume | quirk: Quirk | sand: u32 | skin: u32
    | hair: u32 {
  poppy  | "Poppy"  | :ladybird | :freckles  | 0xf8434f | 0xffd9bd | 0xc8571f
  idris  | "Idris"  | :fox      | :one_tooth | 0xff8a24 | 0xa86b45 | 0x2b1b19
  mabel  | "Mabel"  | :duck     | :dummy     | 0xffcf26 | 0xf7c9a3 | 0x7a4a26
  kenji  | "Kenji"  | :frog     | :glasses   | 0x86d42e | 0xf5d0a4 | 0x23202b
  zuri   | "Zuri"   | :dinosaur | :plaster   | 0x12c4a0 | 0x8f5a3a | 0x211517
  otto   | "Otto"   | :shark    | :one_tooth | 0x2aa8ff | 0xffdcc4 | 0xf2c759
  anaya  | "Anaya"  | :bear     | :glasses   | 0x5566f2 | 0xcf9463 | 0x2a1a1c
  mateo  | "Mateo"  | :unicorn  | :dummy     | 0xa855f0 | 0xe3ad7e | 0x4a2c1c
  winnie | "Winnie" | :rabbit   | :freckles  | 0xff66bb | 0xffd5bf | 0x9c6232
}

pub fn character(child: Child) -> Character { Character.all[child] }
