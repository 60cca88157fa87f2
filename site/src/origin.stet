// The screen from which a writer came to edit one year of an example, and to which they go back.
import router

pub type Origin = example | review

pub fn go_back(origin: Origin, number: Int, year: Int) {
  match origin {
    :example => router.push("/examples/{number}?year={year}")
    :review => router.push("/review?year={year}")
  }
}
