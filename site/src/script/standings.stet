// What's said about how the listeners stand.
import ../rules/life { Life }
import ../rules/standing { Standing, standing_of }
import ./scenes { name }

// This is none if nobody in the room is wary or cold.
pub fn cause_of_one_stretch(life: Life) -> Text? {
  causes = Standing.all.filter_map(held => {
    names = standing.doubters(life).filter(it => standing_of(life, it) == held).map(it => name(it))
    if names.is_empty() { return none }
    some("{names.join(" and ")} {if names.size == 1 { "is" } else { "are" }} {held.name}")
  })

  if causes.is_empty() { return none }
  "{causes.join(" and ")}, so you have one stretch instead of two."
}
