// An exposure is a drawing that stays up for one frame or more.

pub data Exposure { drawing: Text, start: Size, end: Size } where start < end

// Returns where the drawing at this frame gives way to another, or the drawings end.
pub fn next_change(drawings: [Text], frame: Size) -> Size {
  require frame < drawings.size
  claim frame < result <= drawings.size
  claim every held in frame..result { drawings[held] == drawings[frame] }
  claim result == drawings.size or drawings[result] != drawings[frame]

  var end = frame + 1
  while end < drawings.size and drawings[end] == drawings[frame] { end += 1 }
  end
}

// Returns how long a cycle shows the same drawing from this frame on, up to one whole round.
pub fn length_in_round(round: [Text], frame: Size) -> Size {
  require round.size > 0
  claim 0 < result <= round.size
  claim every held in frame..frame + result {
    round[held % round.size] == round[frame % round.size]
  }

  claim result == round.size or round[(frame + result) % round.size] != round[frame % round.size]

  drawing = round[frame % round.size]
  var length = 1
  while length < round.size and round[(frame + length) % round.size] == drawing { length += 1 }
  length
}

pub fn list(drawings: [Text]) -> List<Exposure> {
  var exposures = List<Exposure>(), start = 0
  while start < drawings.size {
    end = next_change(drawings, start)
    exposures.push(Exposure { drawing: drawings[start], start, end })
    start = end
  }

  exposures
}

pub fn Exposure.length(self) -> Size { @end - @start }

expect list([]) == []
expect list(["A", "A", "B", "A"]).map(each => "{each.drawing}{each.length()}") == ["A2", "B1", "A1"]
