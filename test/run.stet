// Types into the built program, and checks what it draws.
import ./driver

fn main() {
  driver.play("1,a,t,grant,r,X\n2,b,u,request,r,X\n", [
    ("", "b wants X on r, a holds X"),
    (",", "Nobody is waiting."),
  ])
}
