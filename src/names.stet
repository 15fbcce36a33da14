import ./family { Sex }

pub const surname = "Marlow"

// The family starts in the first of these, and each departure takes it to the next.
pub const towns: List<Text> = [
  "Alderford", "Saltmarket", "Highbridge", "Port Ellery", "Kestrel Bay", "Newhallow",
]

// A generation has at most three siblings and a spouse, so these can't run out.
const women: List<List<Text>> = [
  ["Marta", "Agnes", "Hedda", "Berthe", "Louisa"],
  ["Ida", "Clara", "Edith", "Olive", "Minna"],
  ["Vera", "Ruth", "Greta", "Hazel", "Irene"],
  ["Judith", "Nina", "Carol", "Paula", "Sylvia"],
  ["Tess", "Zoe", "Holly", "Maya", "Kate"],
]

const men: List<List<Text>> = [
  ["Anton", "Josef", "Elias", "Barnaby", "Gustav"],
  ["Emil", "Walter", "Otto", "Albert", "Hugo"],
  ["Leo", "Frank", "Victor", "Dennis", "Ralph"],
  ["Martin", "Peter", "Colin", "Neil", "Simon"],
  ["Ben", "Adam", "Luke", "Daniel", "Toby"],
]

// The founder's generation is 0.
pub fn given_names(generation: Int, sex: Sex) -> List<Text> {
  match sex {
    :female => women[generation]
    :male => men[generation]
  }
}

test "no name is used in two generations" {
  all_names = (women + men).flat_map(names => names)
  expect Set.of(all_names).size == all_names.size
}
