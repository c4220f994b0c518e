part of twoenergy

// How the pixels of a scan or a map are laid out. `size` is how many there are.
type Shape { width: Size, height: Size, size: Size }
  where width >= 1 and height >= 1 and size == width * height

fn Shape.position(self, x: Int, y: Int) -> Size? {
  if 0 <= x < @width and 0 <= y < @height { y * @width + x } else { none }
}
