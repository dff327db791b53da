// A word that isn't on the board, marked in the same way wherever its phrase is shown.

pub view MissingMark(term: Str, ...span) {
  <span class="strand missing" ...><s class="said">{term}</s><small>"not on board"</small></span>
}
