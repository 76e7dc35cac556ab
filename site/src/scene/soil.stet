// The terrain as two small textures, so that a shader can blend one kind of ground into the next.
import graphics { Sampler, Texture }
import shading { Rgba, Vec2, noise, rgba, vec2 }
import ../rules/hexes
import ../rules/terrain { Terrain }
import ./amounts { one_if }
import ./layout

// Each cell is two texels wide, so that the odd rows can be shifted by one.
const texels_across = hexes.columns * 2 + 1

pub type SoilMap { loose: Texture, firm: Texture }

// How much of each kind of ground there is around a point, from 0.0 to 1.0.
pub data Soil { dunes: F32, salt: F32, sea: F32, hollow: F32, cliffs: F32, town: F32 }

pub fn SoilMap.new() -> SoilMap {
  SoilMap {
    loose: texture_of(it => rgba(one_if(it == :dunes), one_if(it == :salt), one_if(it == :sea), 1)),
    firm: texture_of(
      it => rgba(
        one_if(it is :hollow | :peak),
        one_if(it is :mesa | :lee),
        one_if(it is :houses | :bazaar),
        1,
      )
    ),
  }
}

fn texture_of(texel: fn(Terrain) -> Rgba) -> Texture {
  texels = List.filled_by(texels_across * hexes.rows, k => {
    row = k / texels_across
    column = ((k % texels_across - row % 2) / 2).clamp(0, hexes.columns - 1)
    texel(terrain.at(hexes.at(column, row))).to_bytes()
  })

  sampler = Sampler { repeats: false, srgb: false, mipmaps: false }
  graphics.create_texture(texels, texels_across, sampler: sampler)
}

// The point is nudged by noise, which hides the hexagons.
pub fn SoilMap.at(self, point: Vec2) -> Soil {
  broad = vec2(noise(point * 1.2), noise(point * 1.2 + 31)) - 0.5
  fine = vec2(noise(point * 4.3), noise(point * 4.3 + 17)) - 0.5
  uv = (point + broad * 0.6 + fine * 0.16) / vec2(layout.width, layout.height)
  (loose, firm) = (@loose.sample(uv), @firm.sample(uv))
  Soil {
    dunes: loose.r,
    salt: loose.g,
    sea: loose.b * max(1 - firm.b * 2.5, 0),
    hollow: firm.r,
    cliffs: firm.g,
    town: firm.b,
  }
}
