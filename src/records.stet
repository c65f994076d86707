// The best score at each night, and how those are written down.
import json { Json }
import ./nights { Night }
import ./orders { Score }

pub type Records { best: Map<Night, Score> }
Records is Json { is_saved = true }

pub fn Records.new() -> Records { Records { best: Map() } }

pub fn Records.of(night: Night, score: Score) -> Records {
  Records { best: Map.of_pairs([(night, score)]) }
}

pub fn Records.get(self, night: Night) -> Score? { @best.get(night) }

pub fn Records.is_empty(self) -> Bool { @best.is_empty() }

pub fn Records.is_beaten_by(self, night: Night, score: Score) -> Bool {
  record = @get(night) else return true
  if night.is_family_night() and score.stars != record.stars { return score.stars > record.stars }
  score.seconds < record.seconds
}

// Whether this has a score for the night that's at least as good.
pub spec fn Records.covers(self, night: Night, score: Score) -> Bool {
  not @is_beaten_by(night, score)
}

// Keeps the score if it's a new record, and returns whether it was.
pub fn Records.offer(edit self, night: Night, score: Score) -> Bool {
  claim result == match (old @best).get(night) {
    none => true
    some(record) if night is :saturday =>
      score.stars > record.stars or (score.stars == record.stars and score.seconds < record.seconds)
    some(record) => score.seconds < record.seconds
  }

  claim every other: Night {
    @best.get(other) == if result and other == night { score } else { (old @best).get(other) }
  }

  // The harm: no record goes missing, and none gets slower except for more stars on Saturday.
  claim every other, was in old @best {
    @best.get(other) is some(now)
      and (now.seconds <= was.seconds or (other is :saturday and now.stars > was.stars))
  }

  if not @is_beaten_by(night, score) { return false }
  @best[night] = score
  true
}

// Offers each of the results, and returns whether any was a new record.
pub fn Records.offer_all(edit self, results: Records) -> Bool {
  claim result == any night, score in results.best { (old self).is_beaten_by(night, score) }
  claim every night: Night {
    @get(night)
      == if results.get(night) is some(score) and (old self).is_beaten_by(night, score) {
        score
      } else {
        (old self).get(night)
      }
  }

  var is_any_new = false
  for night, score in results.best {
    invariant is_any_new == any done, offered in results.best {
      not _rest.has(done) and (old self).is_beaten_by(done, offered)
    }

    invariant every other: Night {
      @get(other)
        == if results.get(other) is some(offered)
            and not _rest.has(other)
            and (old self).is_beaten_by(other, offered) {
              offered
            } else {
              (old self).get(other)
            }
    }

    if @offer(night, score) { is_any_new = true }
  }

  is_any_new
}

pub fn Records.keep_better_than(edit self, other: Records) {
  claim every night: Night {
    @get(night)
      == if (old self).get(night) is some(score) and other.is_beaten_by(night, score) {
        score
      } else {
        none
      }
  }

  @best.retain((night, score) => other.is_beaten_by(night, score))
}

// Fails on anything that it doesn't know, which the next save would otherwise erase.
pub fn Records.decode(saved: [u8]) -> Records { json.decode_saved<Records>(saved) }

pub fn Records.encode(self) -> List<u8> { json.encode(self).into_bytes() }
