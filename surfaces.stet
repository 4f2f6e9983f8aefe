// Predicts values between scattered observations, and says how uncertain each prediction is.

pub module

import ./kernel as kernels
import ./problem

pub type Kernel = kernels.Kernel
pub type Scale = kernels.Scale
pub type ScaleKind = kernels.ScaleKind
pub type Problem = problem.Problem
