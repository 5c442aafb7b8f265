// The dialog that explains the game.
import icons { Icon }
import widgets/dialog { Dialog }
import widgets/shortcuts
import ./keys
import ./rules/wheel { Wheel }
import ./signs { SignIcon }
import ./stars { Crown, StarRow }
import ./swatch { Equation }

pub view Help(wheel: Wheel, on.close) {
  <Dialog class="help" aria-label="How to play" on.close={on.close()}>
    <header>
      <h2>"How to play"</h2>
      <button class="ghost icon" aria-label="Close" on.click={on.close()}>
        <Icon name={icons.x}/>
      </button>
    </header>
    <p>
      "Each cell is the sum of the two above it, and sums wrap round like a clock. With three colors, "
      <Equation left={2} right={2} total={1}/>
      ". So any two cells of a sum give you the third."
    </p>
    <ol>
      <li>
        <strong>"Uncover"</strong>
        " a few cells. Deep ones are cheap, and you’re warned before you pay for one that you could work out."
      </li>
      <li>
        <strong>"Pencil in"</strong>
        " what follows. That’s free, and a red sign appears if a sum doesn’t add up."
      </li>
      <li><strong>"Name the top row,"</strong>" and watch the pattern fill in."</li>
    </ol>
    <h3>"Stones and leaps"</h3>
    <p>
      "A hatched cell is stone, which you can pencil but not buy. To get past a row of them, leap. "
      "A cell is also the sum of the two that are 2, 4 or 8 rows up its diagonals with two colors, 3 or 9 rows with three, and 5 with five. "
      "Select a deep cell to see its leaps."
    </p>
    <h3>"Stars"</h3>
    <p>"The target is the price of the cheapest cells that determine the whole top row."</p>
    <p>"You’re certain once just one row is left that fits your cells and hasn’t been fined."</p>
    <ul>
      <li><StarRow stars={3}/>"Be certain for the target price, with no hints."</li>
      <li><StarRow stars={2}/>"Be certain for at most a quarter more."</li>
      <li><StarRow stars={1}/>"Name the row at any price, or by a guess."</li>
    </ul>
    <Afterward/>
    <div class="keyboard">
      <h3>"Keys"</h3>
      <shortcuts.Sheet commands={keys.commands(wheel)}/>
    </div>
  </Dialog>
}

view Afterward() {
  <section id="afterward">
    <h3>"The crown"</h3>
    <p>
      <Crown/>" Three stars on your first try earn a crown, if you were never warned off a cell. "
      "A warning costs no coins or stars, but it loses the crown even if you keep your coins. "
      "During the first try, the page says whether the crown is still within reach. A game that you began before there were crowns can’t earn one."
    </p>
    <h3>"Giving up, and trying again"</h3>
    <p>
      <strong>"Give up"</strong>
      " ends a try for good: the pattern fills in, with no stars and no win. "
      "Once a try has ended, you can "<strong>"try again"</strong>
      " as often as you like, with the same prices, stones and target. The top row is drawn afresh, so earlier tries tell you nothing about it. "
      "A puzzle keeps its best stars and its crown, and counts as won once."
    </p>
    <p id="about-offer">
      "From the second try, "<strong>"Buy last try’s good cells"</strong>
      " uncovers those that were well bought in the try just before, at their usual prices. That isn’t a hint. "
      "It leaves out any that you have, or could work out by then. After a wrong guess it stops wherever you might become certain, and offers the rest if you don’t."
    </p>
    <h3>"The account"</h3>
    <p>
      "When a try ends, your cells are compared with the best set, which is the cheapest set that’s closest to yours. "
      "It takes each cell, from the cheapest up, that doesn’t follow from those before it. At one price, yours go first."
    </p>
    <ul>
      <li><SignIcon kind={:well_bought}/>"Well bought: yours, and in the best set."</li>
      <li><SignIcon kind={:needless}/>"Needless: yours, but not in the best set."</li>
      <li><SignIcon kind={:missed}/>"Missed: in the best set, but not yours."</li>
    </ul>
    <p>
      "So target + needless + fines − missed = spent. Choose a cell’s line to select it. "
      "If it was needless, the cells of the best set that it follows from light up."
    </p>
  </section>
}
