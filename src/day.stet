// The five mornings of the week's contract.
import ./tower { GapCount }

pub table Day | title: Str | gaps: GapCount | bucket_size: Size | pass_mark: Int
    | tower_number: u32 {
  monday    | "Monday"    | 1 | 60 | 40 | 1
  tuesday   | "Tuesday"   | 2 | 50 | 50 | 2
  wednesday | "Wednesday" | 2 | 40 | 56 | 3
  thursday  | "Thursday"  | 3 | 30 | 60 | 4
  friday    | "Friday"    | 3 | 20 | 63 | 5
}

pub fn Day.is_passed_by(self, score: Int) -> Bool { score >= @pass_mark }
