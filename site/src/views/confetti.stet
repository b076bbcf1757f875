// Paper that falls over the town once, when it appears.
const pieces = 70

pub view Confetti() {
  <div class="confetti" aria-hidden="true">
    // Multiples that share no factor with 100 scatter the pieces well enough.
    for piece in 0..pieces {
      <i
        style.left="{piece * 37 % 100}%"
        style.animation-delay="{piece * 13 % 50 * 20}ms"
        style.animation-duration="{1800 + piece * 29 % 40 * 35}ms"
      ></i>
    }
  </div>
}
