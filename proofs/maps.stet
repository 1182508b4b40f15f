// Lemmas about whole maps.
part of bitlinear

proof fn output_fits(map: LinearMap, word: u64) {
  claim fits(map.output(word), map.width)

  matrix.image_avoids(map.matrix, word, ~ones(map.width), 64)
}
