// Lemmas about patches.

part of leak

proof fn spreads_further(cells: [Cell], from: Int, next: Cell) {
  require spreads(cells), 0 <= from < cells.size, share_an_edge(cells[from], next)
  claim spreads(cells + [next])

  prove share_an_edge((cells + [next])[from], (cells + [next])[cells.size])
}
