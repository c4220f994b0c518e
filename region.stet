// Which pixels a region selects.

part of twoenergy

// A shape may reach past the slice's edge, and then selects the pixels that are on the slice. A
// circle has the pixels whose centers are within its radius. A mask has a Bool for each pixel of
// the slice, for shapes that are drawn by hand.
pub type Region = rectangle(Rectangle) | circle(Circle) | mask(List<Bool>)

pub data Rectangle { left: i32, top: i32, width: i32, height: i32 }
pub data Circle { x: i32, y: i32, radius: i32 }

pub type RegionError = no_pixels | wrong_mask_size

RegionError is Shown {
  fn text(self) -> Text {
    match self {
      :no_pixels => "the region has no pixel of the slice"
      :wrong_mask_size => "a mask must have one item for each pixel of the slice"
    }
  }
}

// Selected pixels that are next to each other, as positions in a slice's values.
data Run { start: Int, end: Int }

fn Region.runs(self, slice: Slice) -> List<Run> fails RegionError {
  runs = match self {
    :rectangle(rectangle) => rectangle.runs(slice)
    :circle(circle) => circle.runs(slice)
    :mask(mask) if mask.size == slice.values.size => mask_runs(mask)
    :mask(_) => fail :wrong_mask_size
  }

  if runs.is_empty() { fail :no_pixels }
  runs
}

fn Rectangle.runs(self, slice: Slice) -> List<Run> {
  var runs = List<Run>()
  for y in max(Int(@top), 0)..min(Int(@top) + @height, slice.height) {
    if row_run(slice, y, @left, Int(@left) + @width) is some(run) { runs.push(run) }
  }

  runs
}

fn Circle.runs(self, slice: Slice) -> List<Run> {
  radius = Int(@radius)
  var runs = List<Run>()
  for y in max(@y - radius, 0)..min(@y + radius + 1, slice.height) {
    reach = (radius * radius - (y - @y) * (y - @y)).isqrt()
    if row_run(slice, y, @x - reach, @x + reach + 1) is some(run) { runs.push(run) }
  }

  runs
}

// The pixels of row y from `left` up to `right`, or none if none of them is on the slice.
fn row_run(slice: Slice, y: Int, left: Int, right: Int) -> Run? {
  start = max(left, 0)
  end = min(right, slice.width)
  if start < end {
    Run { start: y * slice.width + start, end: y * slice.width + end }
  } else {
    none
  }
}

fn mask_runs(mask: [Bool]) -> List<Run> {
  var runs = List<Run>(), at = 0
  while mask[at..].find(true) is some(gap) {
    start = at + gap
    at = start + (mask[start..].find(false) else (mask.size - start))
    runs.push(Run { start, end: at })
  }

  runs
}
