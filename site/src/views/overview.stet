// The board, with what follows from it underneath.
import ./board { Board }
import ./chart { Chart }
import ./straggler_list { StragglerList }
import ./suggestion_list { SuggestionList }
import ./timeline { Timeline }

pub view Overview() {
  <div class="overview">
    <Board/>
    <div class="below">
      <div class="advice"><StragglerList/><SuggestionList/></div>
      <div class="pictures"><Timeline/><Chart/></div>
    </div>
  </div>
}
