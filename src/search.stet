// The steps of the search for shared wording, in order. Each step has a module of its own.
import ./alignment
import ./cuts
import ./detours
import ./evidence { Evidence }
import ./hidden { Sifted, sift }
import ./intrusions
import ./passages { Passage, all_fit }
import ./phrases { Index, Stock }
import ./runs { Texts }
import ./settings { Settings }

pub fn gather_evidence(texts: Texts, settings: Settings) -> Evidence {
  claim result.settings == settings
  claim result.has_true_marks(texts)
  claim every passage in result.passages { passage.is_sound(texts, settings) }
  claim every each in result.hidden { each.passage.is_sound(texts, settings) }

  // Tell the stock phrases from the rare ones, which seed the search.
  index = Index(texts, settings.stock_limit)
  stock = index.stock(texts)
  seeds = index.seeds(texts)

  // Grow passages from the seeds, and take away the echoes and detours that they picked up.
  chained = passages.find(texts, seeds, stock, settings)
  settled = cuts.settle(texts, chained, stock, settings)
  straight = detours.straighten(texts, settled, stock, settings)

  // Cut them into blocks that are in order or moved, apart from those that damage makes misleading.
  Sifted { passages: found, blocks, hidden } =
    sift_without_intruders(texts, straight, stock, settings)
  moved_lines = alignment.moved_lines(found, blocks, stock, settings)
  Evidence { settings, stock, seeds, passages: found, hidden, blocks, moved_lines }
}

// Intruders only show once the texts are aligned, so if there are any, that's done again.
fn sift_without_intruders(
  texts: Texts,
  passages: [Passage],
  stock: Stock,
  settings: Settings,
) -> Sifted {
  proved require all_fit(passages, texts, stock, settings)
  claim all_fit(result.passages, texts, stock, settings)
  claim every each in result.hidden { each.passage.is_fit(texts, stock, settings) }

  first = sift(texts, passages, stock, settings)
  (kept, inside) =
    intrusions.remove(texts, first.passages, first.blocks, stock, settings) else return first

  // What's inside a move is added afterward, so that it can't be taken to be in order.
  second = sift(texts, kept + first.hidden.map(each => each.passage), stock, settings)
  Sifted { ..second, passages: second.passages + inside }
}
