fn sketch_from(features: [u64]) -> Sketch {
  var sketch = Sketch.new()
  for feature in features { sketch.add(feature) }
  sketch
}

test "a sketch is the smallest of the distinct hashes" (features: List<u8>, more: u8) {
  all = features.map(feature => u64(feature)) + List.filled_by(more, feature => u64(feature))
  sketch = sketch_from(all)
  hashes = Set.of(all.map(feature => u32.wrap(combine(0, feature)))).keys().sorted()
  expect sketch.hashes[..sketch.size] == hashes.first_items(sketch_size)
}

test "similarity is the share of features that are in both" {
  expect sketch_from([1, 2, 3, 4]).similarity(sketch_from([4, 3, 5, 6])) == 500
  expect sketch_from([1]).similarity(sketch_from([1, 1])) == 1000
  expect sketch_from([]).similarity(sketch_from([])) == 0
}

test "a feature that many have suggests no pairs" {
  sketches = List.filled_by(12, at => sketch_from([99, u64(at % 6)]))
  expect sharing_rare_features(sketches, 6) == List.filled_by(6, at => (u32(at), u32(at + 6)))
}
