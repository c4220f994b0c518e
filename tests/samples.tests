// What the other tests share.
import twoenergy { Reading, References }

pub fn reading(low: Int, high: Int) -> Reading { Reading { low: i16(low), high: i16(high) } }

pub const typical = References {
  tissue: reading(50, 40),
  bone: reading(1550, 900),
  dye: reading(1050, 390),
}
