// The ways of calling the library that many tests go through.

import cuts { Check, Method, Options, Sample }

pub fn each_method() -> Options { Options { method: each(Method.all) } }

pub fn all_checks(quadrangles: Size, seed: u64) -> List<Check> {
  [:full, :sample(Sample { quadrangles, seed }), :skip]
}
