import json
import ./rules/assessment

test "the sample is a sound programme, whose films have the same statuses whenever it's opened" {
  sample = as_of(each(20_000, 20_818, 40_000))
  expect programme.read(json.encode(sample)) == sample
  expect sample.films.map(it => assessment.assess(it, sample.festival, sample.sections).status)
    == [:eligible, :eligible, :review, :eligible, :eligible, :eligible, :eligible, :ineligible]
}
