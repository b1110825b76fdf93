// Logic for a grid that's only partly filled in, where a question may have no answer yet.

pub type Verdict = no | maybe | yes

pub fn Verdict.of(is_true: Bool) -> Verdict {
  if is_true { :yes } else { :no }
}

pub table both(one: Verdict, other: Verdict) -> Verdict {
  :no  | _    => :no
  _    | :no  => :no
  :yes | :yes => :yes
  _    | _    => :maybe
}

pub table either(one: Verdict, other: Verdict) -> Verdict {
  :yes | _    => :yes
  _    | :yes => :yes
  :no  | :no  => :no
  _    | _    => :maybe
}

pub table opposite(verdict: Verdict) -> Verdict {
  :no    => :yes
  :maybe => :maybe
  :yes   => :no
}

// A number that's only known to lie between two limits, which are both included.
pub data Bounds { least: Int, most: Int }

pub fn Bounds.equals(self, number: Int) -> Verdict {
  claim (result == :no) == not (@least <= number <= @most)
  claim (result == :yes) == (@least == number and @most == number)

  if number < @least or number > @most { :no } else if @least == @most { :yes } else { :maybe }
}

pub fn Bounds.is_below(self, other: Bounds) -> Verdict {
  if @most < other.least { :yes } else if @least >= other.most { :no } else { :maybe }
}
