test "forgetting a sentence leaves the rest in their order" {
  var progress = Progress {}
  for sentence in ["HI MON", "HI MOM", "GO ON", "SO BE IT"] { progress.keep_target(sentence) }
  progress.forget("HI MON")
  expect progress.by_target.keys() == ["HI MOM", "GO ON", "SO BE IT"]
}

test "a sentence isn't untaught while either of its lessons has a word" {
  notes = each(Notes { words: ["HIM"] }, Notes { best_words: ["HIM"] })
  var progress = Progress {}
  progress.by_target["HI MOM"] = notes
  progress.keep_target("HI MON")
  expect not progress.forget_if_untaught("HI MOM") and progress.forget_if_untaught("HI MON")
  expect progress.by_target.keys() == ["HI MOM"] and progress.by_target["HI MOM"] == notes
}
