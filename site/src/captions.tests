import ./helpers { add }
import ./item { Translator }

fn pieces_for(reads: Str, writes: Str) -> List<Text> {
  var museum = Museum()
  from = add(edit museum, :language, name: reads)
  to = add(edit museum, :language, name: writes)
  tool = add(edit museum, :translator(Translator { from, to, written_in: to }))
  of_block(museum, Block { piece: :item(tool) }).detail_pieces()
}

test "a translator's two names share one line's room" {
  expect pieces_for("a", "o".repeat(40)) == ["a ", " {"o".repeat(24)}…"]
  expect pieces_for("a".repeat(20), "o".repeat(40)) == ["{"a".repeat(20)} ", " ooooo…"]
  expect pieces_for("a".repeat(40), "o") == ["{"a".repeat(28)}…"]
}

test "an arrow within a name is kept in order too" {
  expect pieces_for("א→ב", "Ash") == ["א", "ב ", " Ash"]
}

test "a title and a foot are shortened to fit" {
  var museum = Museum()
  id = add(edit museum, :machine, name: "o".repeat(40))
  expect of_block(museum, Block { piece: :item(id) }).fitted_title() == "{"o".repeat(18)}…"
  expect of_foot(museum, 1, id) == "writes {"o".repeat(22)}…"
}
