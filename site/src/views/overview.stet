// The board, with what follows from it underneath.
import ../workspace
import ./board { Board }
import ./chart { Chart }
import ./guide { FirstSteps }
import ./straggler_list { StragglerList }
import ./suggestion_list { SuggestionList }
import ./timeline { Timeline }

pub view Overview() {
  <div class="overview">
    if workspace.plan.apps.is_empty() {
      <FirstSteps/>
      if not workspace.is_empty { <Timeline/> }
    } else {
      <Board/>
      <div class="below">
        <div class="advice"><StragglerList/><SuggestionList/></div>
        <div class="pictures"><Timeline/><Chart/></div>
      </div>
    }
  </div>
}
