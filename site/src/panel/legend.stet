// A key to the signs on the floor.
import ../board/figures { ClueSign, FitBadge, FoundRing, Miniature, RiskRing, SightDot }
import ../board/hint_signs { CertainSign, SureSign, TestSign, WrongSign }

pub view Legend() {
  <ul class="legend">
    <Entry text="Watched: a statue froze here."><ClueSign is_watched={true}/></Entry>
    <Entry text="Safe: a statue shuffled from here."><ClueSign is_watched={false}/></Entry>
    <Entry text="Untested, but a mark of yours sees it.">
      <g transform="scale(2)"><SightDot/></g>
    </Entry>
    <Entry text="Watched, yet no mark of yours sees it.">
      <g transform="scale(2.2)"><FitBadge fit={:unexplained}/></g>
    </Entry>
    <Entry text="Safe, so the mark that sees it is wrong.">
      <g transform="scale(2.2)"><FitBadge fit={:contradicted}/></g>
    </Entry>
    <Entry text="Your escape starts here.">
      <circle class="entrance" r="36"/>
    </Entry>
    <Entry text="Risky: a clue or mark says this step is watched."><RiskRing/></Entry>
    <Entry text="Found: you marked this ghost's tile and gaze."><FoundRing/></Entry>
    <Entry text="Hint: this mark is wrong."><WrongSign/></Entry>
    <Entry text="Hint: this ghost is sure to be here."><SureSign gaze={:east}/></Entry>
    <Entry text="Hint: this tile is in doubt, so test it."><TestSign/></Entry>
    <Entry text="Hint: this mark is certain."><g transform="scale(1.9)"><CertainSign/></g></Entry>
  </ul>
}

view Entry(text: Str, children: view()) { <li><Miniature>children()</Miniature>{text}</li> }
