// Which rules are refused, and how their first mistake is reported.

part of rules

// Why some rules were refused. The first number is an index into their `bands` or `forbidden`, and
// a position is an index into that band's `offsets`.
pub type Problem =
  | step_not_positive(Int)
  | band_out_of_order(Int)
  | band_past_end(Int)
  | stretch_reversed(Int)
  | offsets_empty(Int)
  | offset_out_of_range(band: Int, position: Int)
  | offset_out_of_order(band: Int, position: Int)

pub Problem is Shown {
  fn text(self) -> Text {
    match self {
      :step_not_positive(i) => "bands[{i}] needs a step of at least 1"
      :band_out_of_order(i) => "bands[{i}] has to start above the band before it"
      :band_past_end(i) => "bands[{i}] starts above `through`, where the bands end"
      :stretch_reversed(i) => "forbidden[{i}] ends before it starts"
      :offsets_empty(i) => "bands[{i}] needs at least one offset"
      :offset_out_of_range(i, j) =>
        "bands[{i}].offsets[{j}] has to be at least 0 and below the step"
      :offset_out_of_order(i, j) => "bands[{i}].offsets[{j}] has to be above the offset before it"
    }
  }
}

// Bands and offsets aren't sorted for the user, and stretches aren't turned around. Such a mistake
// is usually a mistyped number, and carrying on would allow the wrong values.
internal fn Rules.validate(self) fails Problem {
  claim succeeds == @are_valid()
  claim if fails Problem(problem) { @have(problem) and @are_valid_before(problem) }

  for i, band in @bands {
    if band.step < 1 { fail :step_not_positive(i) }
    if i > 0 and band.from <= @bands[i - 1].from { fail :band_out_of_order(i) }
    if band.from > @through { fail :band_past_end(i) }
    if band.offsets.is_empty() { fail :offsets_empty(i) }
    for j, offset in band.offsets {
      if offset < 0 or offset >= band.step { fail :offset_out_of_range(i, j) }
      if j > 0 and offset <= band.offsets[j - 1] { fail :offset_out_of_order(i, j) }
    }
  }

  if @forbidden.find_where(stretch => stretch.through < stretch.from) is some(i) {
    fail :stretch_reversed(i)
  }
}

// The claims about refusals are written in terms of these definitions, which the code never calls.

pub spec fn Rules.are_valid(self) -> Bool {
  @first_bands_are_valid(@bands.size) and @first_stretches_are_valid(@forbidden.size)
}

pub spec fn Rules.first_bands_are_valid(self, count: Int) -> Bool {
  every j, band in @bands {
    if j < count {
      @step_and_start_are_valid(j)
        and band.offsets.size >= 1
        and band.first_offsets_are_valid(band.offsets.size)
    }
  }
}

pub spec fn Rules.step_and_start_are_valid(self, index: Int) -> Bool {
  band = @bands.get(index) else return false
  band.step >= 1 and band.from <= @through and every i in 0..index { @bands[i].from < band.from }
}

pub spec fn Band.first_offsets_are_valid(self, count: Int) -> Bool {
  every j, offset in @offsets {
    if j < count {
      0 <= offset < @step and every i in 0..j { @offsets[i] < offset }
    }
  }
}

pub spec fn Rules.first_stretches_are_valid(self, count: Int) -> Bool {
  every i, stretch in @forbidden {
    if i < count { stretch.from <= stretch.through }
  }
}

// Whether the rules really have this mistake, in the place that it names.
pub spec fn Rules.have(self, problem: Problem) -> Bool {
  match problem {
    :step_not_positive(i) => 0 <= i < @bands.size and @bands[i].step < 1
    :band_out_of_order(i) => 1 <= i < @bands.size and @bands[i].from <= @bands[i - 1].from
    :band_past_end(i) => 0 <= i < @bands.size and @bands[i].from > @through
    :stretch_reversed(i) => 0 <= i < @forbidden.size and @forbidden[i].through < @forbidden[i].from
    :offsets_empty(i) => 0 <= i < @bands.size and @bands[i].offsets.size == 0
    :offset_out_of_range(i, j) => {
      band = @bands.get(i) else return false
      0 <= j < band.offsets.size and not (0 <= band.offsets[j] < band.step)
    }
    :offset_out_of_order(i, j) => {
      band = @bands.get(i) else return false
      1 <= j < band.offsets.size and band.offsets[j] <= band.offsets[j - 1]
    }
  }
}

// Whether there's no mistake ahead of the place that a problem names. Bands come before stretches,
// a band's step before its start, and those before its offsets. An offset's range comes before its
// order.
pub spec fn Rules.are_valid_before(self, problem: Problem) -> Bool {
  match problem {
    :step_not_positive(i) => @first_bands_are_valid(i)
    :band_out_of_order(i) | :band_past_end(i) => @first_bands_are_valid(i) and @bands[i].step >= 1
    :stretch_reversed(i) => @first_bands_are_valid(@bands.size) and @first_stretches_are_valid(i)
    :offsets_empty(i) => @are_valid_before_offset(i, 0)
    :offset_out_of_range(i, j) => @are_valid_before_offset(i, j)
    :offset_out_of_order(i, j) => {
      @are_valid_before_offset(i, j) and not @have(:offset_out_of_range(i, j))
    }
  }
}

pub spec fn Rules.are_valid_before_offset(self, index: Int, position: Int) -> Bool {
  @first_bands_are_valid(index)
    and @step_and_start_are_valid(index)
    and @bands[index].first_offsets_are_valid(position)
}
