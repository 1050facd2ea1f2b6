// Every screen marks a task that's out of service in this way.
pub view ServiceMark() {
  <span class="badge warning service-mark">"Out of service"</span>
}
