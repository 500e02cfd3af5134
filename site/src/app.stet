import widgets/tooltips
import ./views/compare { Compare }

view Page() {
  <main class="flow"><Compare/></main>
  <tooltips.Tooltips/>
}
