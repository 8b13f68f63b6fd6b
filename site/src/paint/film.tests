import ../testing/colors { blue, yellow }
import ./tint { clear }

test "a film gives back every pixel that was put in it" (specks: List<Speck>, tints: List<Tint>) {
  given = tints.map(Speck.plain) + specks + tints.map(Speck.plain)
  film = Film.filled_by(given.size, index => given[index])
  expect List.filled_by(film.size(), index => film.at(index)) == given
}

test "the edge of a shape blends with what's behind just as it would with a far bank" (
  far_part: FarPart,
) {
  edge = Speck { own: Tint { color: yellow }, far: clear, far_part }
  expect edge.over(blue) == Speck { ..edge, far: Tint { color: blue } }.over(rgb(0))
}
