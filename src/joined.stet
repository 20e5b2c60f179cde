// Judges a whole formula in a block or a pixel, from what's found of its comparisons.
part of subdivide

// Returns what's left of the formula once the comparisons that the block's bounds decide are gone.
fn Band.narrow(edit self, whole: Logic, block: Block) -> Logic {
  match whole {
    :known(_) => whole
    :comparison(at) => {
      edit surveyor = @surveyors[at]

      // The parts of a block that overflows may not overflow themselves.
      findings = surveyor.survey(surveyor.with_trends(block)) else return :comparison(at)
      surveyor.remember_trends(findings.block)
      match findings.possible.verdict(surveyor.relation) {
        :outside => :known(false)
        :inside => :known(true)
        :uncertain => :comparison(at)
      }
    }
    :joined(joint, a, b) => {
      first = @narrow(a, block)
      if first == :known(joint.deciding) { return first }
      logic.join(joint, first, @narrow(b, block))
    }
  }
}

// What's left of a formula in a pixel, and the mark that it earns.
data Ruling { rest: Logic, mark: Mark? }

// Settles each comparison by itself. That settles the pixel, unless several are left in doubt.
fn Band.settle_each(edit self, whole: Logic, pixel: Block) -> Ruling {
  match whole {
    :known(value) => Ruling { rest: whole, mark: if value { :inside } else { none } }
    :comparison(at) => {
      edit surveyor = @surveyors[at]
      mark = settle(edit surveyor, surveyor.with_trends(pixel), @effort, edit @queue)
      Ruling { rest: rest_after(mark, at), mark }
    }
    :joined(joint, a, b) => {
      first = @settle_each(a, pixel)
      if first.rest == :known(joint.deciding) { return first }
      first.join(joint, @settle_each(b, pixel))
    }
  }
}

fn rest_after(mark: Mark?, at: Size) -> Logic {
  match mark {
    none => :known(false)
    some(:inside) => :known(true)
    some(:boundary | :unsettled | :overflow) => :comparison(at)
  }
}

fn Ruling.join(take self, joint: Joint, take other: Ruling) -> Ruling {
  if @rest is :known(value) {
    return if value == joint.deciding { self } else { other }
  }

  if other.rest is :known(value) {
    return if value == joint.deciding { other } else { self }
  }

  mark: Mark = if @mark == :overflow or other.mark == :overflow { :overflow } else { :unsettled }
  Ruling { rest: :joined(joint, take @rest, take other.rest), mark }
}

fn Band.is_all_strict(self, rest: Logic) -> Bool {
  not rest.has(at => not @surveyors[at].relation.is_strict())
}
