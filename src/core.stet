// The *core* letters are the sent ones, or all of them if none is sent. They alone decide what the
// families are: representatives are chosen from them, and only they count toward a family's size.
// The others are open, and join the families afterward.
import ./history { History }
import ./positions { are_different_positions }

pub spec fn is_core(histories: [History], letter: Int) -> Bool {
  0 <= letter < histories.size
    and (not histories[letter].is_open or histories.all(history => history.is_open))
}

// Says of each letter whether it's a core one.
pub fn flags(histories: [History]) -> List<Bool> {
  claim result.size == histories.size
  claim every letter, flag in result { flag == is_core(histories, letter) }

  is_none_sent = histories.all(history => history.is_open)
  histories.map(history => is_none_sent or not history.is_open)
}

pub fn letters(histories: [History]) -> List<Int> {
  claim are_different_positions(result, histories.size)
    and result.is_empty() == histories.is_empty()
  claim every letter in result { is_core(histories, letter) }

  in_core = flags(histories)
  List.filled_by(histories.size, letter => letter).filter(letter => in_core[letter])
}
