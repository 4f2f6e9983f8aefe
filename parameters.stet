// The numbers that tuning and blending choose, which are a kernel's scales and the noise.

// A scale is known by its place in `Kernel.scales`.
internal type Parameter = scale(Size) | noise

// A number for each parameter, such as its value or a derivative by it.
internal data Parameters { scales: List<F64>, noise: F64 }

internal fn Parameters.get(self, parameter: Parameter) -> F64 {
  match parameter {
    :scale(place) => @scales[place]
    :noise => @noise
  }
}

internal fn Parameters.set(edit self, parameter: Parameter, value: F64) {
  match parameter {
    :scale(place) => @scales[place] = value
    :noise => @noise = value
  }
}
