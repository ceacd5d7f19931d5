import ./wording { case_name }

test "a case is scored under the topic that has its name" (case: Case) {
  topic = topic_of(case)
  expect case_name(case).lower_ascii().ends_with(topic.title.lower_ascii())
  expect (topic.group == :avl) == case.is_for_avl()
}
