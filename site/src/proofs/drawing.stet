// Lemmas for the claims in drawing.stet.
part of drawing

// What each change keeps, any run of changes keeps too.
pub proof fn lines_stay_kept(first: Drawing, second: Drawing, third: Drawing) {
  about keeps_lines(first, second), keeps_lines(second, third)

  require keeps_lines(first, second), keeps_lines(second, third)

  claim keeps_lines(first, third)

  prove every index, line in first.lines {
    ids_below(third.lines[index].ids, first.mesh.nodes.size) == line.ids
  } by {
    lower_limit_decides(third.lines[index].ids, first.mesh.nodes.size, second.mesh.nodes.size)
  }
}

proof fn lower_limit_decides(ids: [Id], low: Int, high: Int) {
  require low <= high
  claim ids_below(ids_below(ids, high), low) == ids_below(ids, low)
}

proof fn new_id_is_left_out(ids: [Id], position: Size, added: Id) {
  require position <= ids.size, every id in ids { id < added }
  claim ids_below(ids[..position] + [added] + ids[position..], added) == ids
}
