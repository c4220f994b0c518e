# Each call that the package offers. test/user/calls.sh defines the names that they use.
Calibration.new(references, value)
Slice.new(number, number, values)
Window.new(number, number + 1)
Window.centered(number, number)
Smoothing.new(number, number)
DyeColor.new(number + 47, number, number - 1)
calibration(value).solve(Reading { low: value, high: value })
calibration(value).separate(slice(values), slice(values))
calibration(value).separate_plain(slice(values), slice(values))
calibration(value).separate_smoothed(slice(values), slice(values), Smoothing(number, number))
calibration(value).separate_smoothed_plain(slice(values), slice(values), Smoothing(number, number))
window(value).gray(value)
slice(values).get(number, number)
slice(values).gray_view(window(value))
slice(values).measure(:rectangle(rectangle))
slice(values).measure(:circle(circle))
slice(values).measure(:mask(mask))
maps(values).dye.get(number, number)
maps(values).dye.gray_view(window(value))
maps(values).dye_free_view(window(value))
maps(values).dye_overlay(window(value), window(value))
maps(values).dye_overlay(window(value), window(value), DyeColor(number + 47, number, number - 1))
maps(values).measure(:rectangle(rectangle))
maps(values).measure(:circle(circle))
maps(values).measure(:mask(mask))
CalibrationError.all.map(error => "{error}")
DyeColorError.all.map(error => "{error}")
RegionError.all.map(error => "{error}")
SliceError.all.map(error => "{error}")
SmoothingError.all.map(error => "{error}")
WindowError.all.map(error => "{error}")
