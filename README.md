# Film Thickness From Color

A TCP server that fits coating thicknesses to the light that a wafer's spots reflect.
