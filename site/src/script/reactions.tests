import ../rules/samples { all_stories, life_of, rain }
import ../rules/story { original }

test "in every story, only the detail that the asker minds changes the usual reaction" {
  occasion = each(Occasion.all)
  minded = occasion.minds
  for told in all_stories() {
    expect usual_reaction(occasion, told)
      == usual_reaction(occasion, original.changed(minded, told.at(minded)))
  }
}

test "a reaction is to what was told on that occasion" {
  expect reaction(life_of([rain, original]), :tent).starts_with("“Is that all?”")
}

test "only Sam's smile on the ward depends on what was heard before" {
  occasion = each(Occasion.all)
  for told in all_stories() {
    life = life_of(List.filled(Int(occasion), original) + [told])
    usual = usual_reaction(occasion, told)
    is_unconvinced = occasion == :hospital and told.differences(original).size >= 2
    expect reaction(life, occasion)
      == if is_unconvinced { usual.replace(", smiling", "") } else { usual }
  }
}
