// Reads a picture back, for the tests of the two color views.
import twoenergy { ColorImage }

pub fn colors_of(image: ColorImage) -> List<(u8, u8, u8)> {
  expect image.pixels.chunks(4).all(pixel => pixel[3] == 255)
  image.pixels.chunks(4).map(pixel => (pixel[0], pixel[1], pixel[2]))
}
