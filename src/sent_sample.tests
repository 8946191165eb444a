const layer = `{"name":"oxide","material":{"n":[1.47,1.46]},"min_nm":0,"max_nm":500}`
const readings = `"wavelengths_nm":[500,600],"reflectance":[0.2,0.3],"noise":0.002`

fn valid() -> Text {
  "\{{readings},\"layers\":[{layer}],\"substrate\":\{\"n\":[3.9],\"k\":[0.02]}}"
}

// Returns why the valid sample is rejected once `before` is replaced by `after`.
fn complaint(before: Str, after: Str, sample: Str = valid()) -> Text {
  _ = read(sample.replace(before, after)) catch bad { return bad.detail }
  "accepted"
}

test "a material is transparent unless it has a k" {
  expect json.decode_strict<SentSample>(valid()).layers[0].material.k == [0.0]
}

test "lists have to match the wavelengths" {
  expect complaint("[500,600]", "[]").contains("1 to 4096 wavelengths")
  expect complaint("[0.2,0.3]", "[0.2]").contains("one reflectance for each")
  expect complaint("[1.47,1.46]", "[1.4,1.4,1.4]").contains("each n and k")
  expect complaint("[0.02]", "[]").contains("each n and k")
}

test "a stack needs distinct layers, and something to find" {
  expect complaint(layer, "").contains("1 to 8 layers")
  expect complaint(layer, "{layer},{layer}").contains("a different name")
  expect complaint(`"min_nm":0`, `"min_nm":500`).contains("min_nm is below")
  expect complaint(`"min_nm":0`, `"min_nm":501`).contains("min_nm above")
}

test "a number out of range, or a misspelled field, is named" {
  expect complaint("0.002", "0").contains("noise")
  expect complaint("[500,", "[0,").contains("wavelengths_nm[0]")
  expect complaint("0.3]", each("30]", `"NaN"]`, "1e999]")).contains("reflectance[1]")
  expect complaint("[0.02]", "[-0.02]").contains("substrate.k[0]")
  expect complaint(`"k"`, `"K"`).contains("K")
}

expect complaint(valid(), each("7", "[]")) == "must be an object"

test "a tolerance on the substrate is said to belong on a layer, even if it's 0" {
  expect complaint(`"k"`, `"n_tolerance":0,"k"`)
    == `"substrate.n_tolerance": only a layer may have one`
}

fn with_gain_tolerance(value: Str) -> Text {
  complaint(`"noise"`, "\"gain_tolerance\":{value},\"noise\"")
}

test "a gain tolerance is from 0 to 0.2" {
  expect with_gain_tolerance(each("0", "0.2")) == "accepted"
  expect with_gain_tolerance(each("0.21", "-0.01", "null", `"NaN"`)).contains("gain_tolerance")
}

fn with_n_tolerance(value: Str, n: Str = "[1.47,1.46]") -> Text {
  complaint("[1.47,1.46]}", "{n}},\"n_tolerance\":{value}")
}

test "an index tolerance is from 0 to 0.2, and at most half of the layer's lowest n" {
  expect with_n_tolerance(each("0", "0.2")) == "accepted"
  expect with_n_tolerance("0.075", "[1.47,0.15]") == "accepted"
  expect with_n_tolerance(each("0.21", "-0.01", "null")).contains("n_tolerance")
  expect with_n_tolerance("0.0751", "[1.47,0.15]").contains("n_tolerance")
}

// The reading at 600 nm is skipped.
fn with_gap() -> Text { valid().replace("0.3]", "null]") }

test "a skipped wavelength is cut out of every list that has a value for it" {
  cut = valid().replace(",600]", "]").replace(",0.3]", "]").replace(",1.46]", "]")
  sent = with_gap().replace("[0.02]", each("[0.02]", "[0.02,0.01]"))
  expect read(sent) == json.decode_strict<Sample>(cut)
}

expect complaint("[0.2,0.3]", "[null,null]") == "needs a reflectance that isn't null"

test "a skipped wavelength still needs its place in each list, and valid values there" {
  (before, after, expected) = each(
    (",600]", "]", "one reflectance for each"),
    ("600]", "0]", "wavelengths_nm[1]"),
    ("1.46]", "0]", "layers[0].material.n[1]"),
    ("[0.02]", "[0.02,-1]", "substrate.k[1]"),
    ("1.46]}", `0.15]},"n_tolerance":0.1`, "n_tolerance"),
    (`600],"reflectance":[0.2,`, `600,700],"reflectance":[0.2,0.3,`, "each n and k"),
  )

  expect complaint(before, after, with_gap()).contains(expected)
}

test "skipped wavelengths count toward the 4,096" {
  (count, expected) = each((4096, "accepted"), (4097, "needs 1 to 4096 wavelengths"))
  long = valid().replace(",600]", ",600".repeat(count - 1) + "]").replace(",1.46]", "]")
  expect complaint(",0.3]", ",null".repeat(count - 1) + "]", long) == expected
}
