// How each species looks. A species' alarms, and its part of the page, have its color too.
import shading { Rgb, srgb }
import ../rules/species { Species }

// `size` scales the bird's shape to the ground's units. `tail` is how far back the tail reaches,
// and `fork` how far its tips part.
pub data Plumage { body: Rgb, wing: Rgb, cap: Rgb, belly: Rgb, size: F32, tail: F32, fork: F32 = 0 }

pub const plumages: List<Plumage> = Species.all.map(plumage_of)

fn plumage_of(species: Species) -> Plumage {
  match species {
    :drongo => Plumage {
      ..feathers(0xb977ff, 0x5a2bb0, 0x6a38c8, 0xd3a8ff),
      size: 3.2,
      tail: 0.98,
      fork: 0.15,
    }
    :shrike => Plumage { ..feathers(0xff5a52, 0x571a20, 0x2b1418, 0xff9d84), size: 2.9, tail: 0.88 }
    :tit => Plumage { ..feathers(0x45c8ff, 0x1766c4, 0x124a9c, 0xdff6ff), size: 2.3 }
    :babbler => Plumage { ..feathers(0xffb62e, 0xb0601a, 0xd9741c, 0xffe08a), tail: 0.82 }
    :warbler => feathers(0xe4f5dc, 0x7d9c92, 0xa5bdb2, 0xffffff)
  }
}

fn feathers(body: u32, wing: u32, cap: u32, belly: u32) -> Plumage {
  Plumage {
    body: srgb(body),
    wing: srgb(wing),
    cap: srgb(cap),
    belly: srgb(belly),
    size: 1.8,
    tail: 0.7,
  }
}

pub fn color_of(species: Species) -> Rgb { plumages[Int(species)].body }
