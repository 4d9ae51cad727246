import ./samples { defne_says }

fn page(text: Str) -> Page {
  Page { draft: 1, shoots_at: none, roles: ["Defne"], content: defne_says(text) }
}

// Sends the pages in packets 1, 2 and so on.
fn holding_sent(pages: [Page?]) -> Holding {
  var holding = Holding.new()
  for index, each_page in pages {
    sheet = Sheet { scene: "7", draft: 1, against: none, page: each_page }
    holding.record_sent(index + 1, sheet, rebookings: 0)
  }

  holding
}

test "a page is owed, then unconfirmed, and then settled" {
  expect Holding.new().standing(none) == :settled
  expect Holding.new().standing(page("No.")) == :owed
  var holding = holding_sent([page("No.")])
  expect holding.standing(page("No.")) == :unconfirmed(1)
  holding.confirm(1)
  expect holding.standing(page("No.")) == :settled
  expect holding.standing(page("Yes.")) == :owed
}

test "a cut is owed to somebody who never confirmed the scene" {
  expect holding_sent([page("No.")]).standing(none) == :owed
  expect holding_sent([page("No."), none]).standing(none) == :unconfirmed(2)
}

test "a change that's taken back is owed to somebody who was sent it" {
  var holding = holding_sent([page("No."), page("Yes.")])
  holding.confirm(1)
  expect holding.standing(page("No.")) == :owed
}

test "a late confirmation of an older packet doesn't go back to it" {
  var holding = holding_sent([page("No."), page("Yes.")])
  holding.confirm(2)
  holding.confirm(1)
  expect holding.confirmed == page("Yes.") and holding.unconfirmed.is_empty()
}
