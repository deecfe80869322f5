// Lemmas about previews.
part of preview

// If `after` is `before` with `filed` laid over it, its changes are just those of `filed`.
proof fn changes_are_filed(
  shown: Comparison,
  before: Companies,
  filed: Companies,
  after: Companies,
) {
  require shown.shows_changes(before, after)
  require every id: CompanyId { after.get(id) == (filed.get(id) else before.get(id)) }

  claim shown.shows_changes(before, filed)
}
