import ../mountain { Grade }

pub view GradeMark(grade: Grade) {
  <span class="grade-mark grade-{grade.name}" title={grade.label} aria-hidden="true">
    {grade.symbol}
  </span>
}
