// How a warning prints its samples, so that they never look like enough.

import ./enough { least_counted_as, nearest_threshold }

// The samples to one decimal. They're rounded down, unless they can pass for the tenth above.
pub fn samples_text(samples: F64) -> Text {
  (below, above) = tenths_around(samples)
  (if can_pass_for(samples, above) { above } else { below }).to_fixed(1)
}

// The nearest tenth that's below the number, and the nearest that's at or above it.
fn tenths_around(number: F64) -> (F64, F64) {
  tenths = (10.0 * number).ceil()
  ((tenths - 1.0) / 10.0, tenths / 10.0)
}

// Whether the samples count as this tenth, and would get the same verdict whatever `few` is. The
// second part only matters from 100 million samples on. One part in a billion is then a tenth or
// more, so samples that are too few can count as a tenth that's enough.
fn can_pass_for(samples: F64, tenth: F64) -> Bool {
  is_threshold_between = samples < nearest_threshold(tenth) <= tenth
  samples >= least_counted_as(tenth) and not is_threshold_between
}
