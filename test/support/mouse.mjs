// A mouse over a page, whose events are sent one by one.
const bits = { left: 1, right: 2 };

export class Mouse {
  held = new Set();

  constructor(page) { this.page = page; }

  send(type, button = [...this.held][0] ?? "none") {
    const buttons = [...this.held].reduce((sum, it) => sum + bits[it], 0);
    const clickCount = type == "mouseMoved" ? 0 : 1;
    return this.page.send("Input.dispatchMouseEvent", { type, ...this.at, button, buttons, clickCount });
  }

  moveTo(x, y) {
    this.at = { x, y };
    return this.send("mouseMoved");
  }

  moveBy(across, down) { return this.moveTo(this.at.x + across, this.at.y + down); }

  async moveOnto(selector) {
    const [box] = await this.page.boxes(selector);
    await this.moveTo(box.x + box.width / 2, box.y + box.height / 2);
  }

  down(button = "left") {
    this.held.add(button);
    return this.send("mousePressed", button);
  }

  up(button = "left") {
    this.held.delete(button);
    return this.send("mouseReleased", button);
  }

  async click(selector) {
    await this.moveOnto(selector);
    await this.down();
    await this.up();
  }

  // Lets go of every button, and doesn't tell the page.
  letGoUnseen() { this.held.clear(); }
}
