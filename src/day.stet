// The five mornings of the week's contract.
import ./tower { GapCount }

// The towers were chosen by their scores in balance.tests.
pub table Day | title: Str | gaps: GapCount | bucket_size: Size | pass_mark: Int
    | tower_number: u32 {
  monday    | "Monday"    | 1 | 60 | 40 | 3
  tuesday   | "Tuesday"   | 2 | 50 | 50 | 11
  wednesday | "Wednesday" | 2 | 40 | 56 | 33
  thursday  | "Thursday"  | 3 | 30 | 60 | 20
  friday    | "Friday"    | 3 | 20 | 63 | 31
}

pub fn Day.is_passed_by(self, score: Int) -> Bool { score >= @pass_mark }
