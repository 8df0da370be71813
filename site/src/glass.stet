// The colors that beads come in. They go around the color wheel, so neighbors look well together.
import shading { Rgb, srgb }

pub table Glass | hex: u32 {
  ruby          | 0xf0243c
  coral         | 0xff6a2b
  amber         | 0xffb01f
  citrine       | 0xf3e64a
  jade          | 0x3fd964
  aqua          | 0x1fe0d0
  sapphire      | 0x2a8cff
  violet        | 0x9060ff
  rose          | 0xff55b0
}

pub fn Glass.color(self) -> Rgb { srgb(@hex) }

pub fn Glass.shifted(self, steps: Int) -> Glass {
  Glass.all[(Int(self) + steps).floor_mod(Glass.all.size)]
}
