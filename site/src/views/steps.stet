// The four things to do with a hat, with the one that's next picked out.
import ../state/bench

// Three marks are the fewest that outline a path.
const enough_marks = 3

table Step | title: Str | detail: Str {
  mark     | "Mark"     | "where the spoon lands, at a few angles"
  build    | "Build"    | "a linkage that moves the same way"
  repair   | "Repair"   | "it by moving just one pivot"
  serve    | "Serve"    | "dinner"
}

live next_step: Step = match bench.current.stage {
  :matching => if bench.current.marks.size < enough_marks { :mark } else { :build }
  :repairing => :repair
  :served => :serve
}

pub view Steps() {
  <ol class="steps">
    for step in Step.all {
      <li aria-current={if step == @next_step { "step" } else { "false" }}>
        <strong>"{Int(step) + 1}. {step.title}"</strong> <span>" {step.detail}"</span>
      </li>
    }
  </ol>
}
