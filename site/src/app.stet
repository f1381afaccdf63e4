// Who Cried Eagle: mixed flocks learn whose alarms to believe.
import ./page/screen { Screen }

view Page() {
  <main class="dark">
    <div class="forest"><Screen/></div>
  </main>
}
