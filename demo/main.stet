// Shares out desks twice: once when a popular assignment exists, and once when none does.
import popular

fn share_desks(names: [Str], rankings: [List<Text>]) {
  match popular.assign(rankings) {
    :popular(desks) => {
      Console.print("No other assignment would win a vote against this one:")
      print_desks(names, desks)
    }
    :fallback(fallback) => {
      people = fallback.crowd.applicants.map(applicant => names[applicant]).join(", ")
      Console.print("Nothing is popular, as {people} crowd {fallback.crowd.items.join(", ")}.")
      Console.print("This fallback has the most first choices:")
      print_desks(names, fallback.assignment)
    }
  }
}

fn print_desks(names: [Str], desks: [Text?]) {
  for applicant, desk in desks { Console.print("  {names[applicant]}: {desk else "no desk"}") }
}

fn main() {
  names = ["Ada", "Ben", "Cleo"]
  share_desks(names, [["window", "corner"], ["window"], ["door", "window"]])
  Console.print("")
  share_desks(names, [["window", "corner"], ["window", "corner", "door"], ["window", "corner"]])
}
