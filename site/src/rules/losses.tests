import ./years { came_again, clinic, ridge, ridge_book, women }

// The first two facts join Q2 to Q1, and the last joins Q3 to Q1.
fn linked() -> Yearbook {
  links: List<Link> = [
    came_again(:exactly, 120),
    Link { ..came_again(:at_most, 130), share: :everyone, village: none },
    came_again(:nobody, first: 3),
  ]
  Yearbook { ..ridge_book([women(200), women(150), women(0)]), links }
}

test "a removal takes the facts across quarters that name what goes, and no others" {
  (quarter, cut, lost): (Int, Cut, List<Int>) = each(
    (1, :remove_activity(clinic), [0, 1]),
    (0, :remove_activity(clinic), [0, 1, 2]),
    (1, :remove_village(ridge), [0]),
    (2, :remove_village(ridge), [2]),
    (1, :set_bands(clinic, []), []),
  )
  var book = linked()
  loss = loss_from(book, quarter, cut)
  expect loss.links == lost.map(at => linked().links[at]) and not loss.is_empty()
  make_cut(edit book, quarter, cut, loss)
  expect book.links == linked().links.filter(it => not loss.links.has(it)) and book.is_whole()
}

test "a yes doesn't cover a fact across quarters that was added since" {
  var book = linked()
  agreed = loss_from(Yearbook { ..book, links: [] }, 1, :remove_village(ridge))
  expect make_cut(edit book, 1, :remove_village(ridge), agreed) fails Refusal.more_to_lose
}
