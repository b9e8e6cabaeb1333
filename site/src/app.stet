import ./easel { Easel }
import ./transport { Transport }

view Page() {
  <div class="studio">
    <header>
      <h1>"The Line That Keeps Growing"</h1>
      <p>
        "It lengthens, buckles and fills whatever you draw around it, and never crosses itself."
      </p>
    </header>
    <main>
      <Easel/>
      <Transport/>
    </main>
  </div>
}
