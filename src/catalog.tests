// Stored batches depend on these.
test "a point is mentioned once if it was never measured, and more often if it's folded" {
  replacements: List<Replacement> = [
    Replacement { at: 0, reason: :folded(2) },
    Replacement { at: 1, reason: :never_measured },
    Replacement { at: 9, reason: :folded(3) },
  ]
  expect Catalog.of(replacements).mentions == [0, 0, 1, 9, 9, 9]
  expect Catalog.of(replacements).replacements() == replacements
}
