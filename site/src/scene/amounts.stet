// Amounts from 0.0 to 1.0, which the picture blends and eases between.

pub fn one_if(condition: Bool) -> F32 {
  if condition { 1 } else { 0 }
}
