"""Reads the ledger's table as a person would, from where the browser has drawn its words.

A card's labels are drawn by the style sheet, so they aren't among the page's elements.
"""
from collections import defaultdict, namedtuple

Box = namedtuple("Box", "x y width height")
Run = namedtuple("Run", "text box")  # As much of some text as is on one line.


def shared_width(one, other):
    return min(one.x + one.width, other.x + other.width) - max(one.x, other.x)


def shared_height(one, other):
    return min(one.y + one.height, other.y + other.height) - max(one.y, other.y)


def is_over(run, other):
    # The boxes of one line and the next may share their margins.
    return run is not other and shared_height(run.box, other.box) > 5 and shared_width(run.box, other.box) > 1


def squeeze(text):
    """Leaves out the spaces, which come and go as lines break."""
    return "".join(text.split())


class Drawing:
    """The page's nodes, which are known by their numbers, as they're laid out now."""

    def __init__(self, tab):
        snapshot = tab.send("DOMSnapshot.captureSnapshot", computedStyles=["overflow-x", "visibility"])
        strings, page = snapshot["strings"], snapshot["documents"][0]
        layout, lines = page["layout"], page["textBoxes"]
        self.window = Box(0, 0, tab.run("document.documentElement.clientWidth"), 0)
        self.names = [strings[name] for name in page["nodes"]["nodeName"]]
        self.parents = page["nodes"]["parentIndex"]
        self.children, self.boxes, self.clips, self.runs = defaultdict(list), {}, {}, defaultdict(list)
        for node, parent in enumerate(self.parents):
            self.children[parent].append(node)

        styles = [[strings[value] for value in values] for values in layout["styles"]]
        for node, bounds, style in zip(layout["nodeIndex"], layout["bounds"], styles):
            self.boxes[node] = Box(*bounds)
            if self.names[node] != "#text" and style and style[0] != "visible":
                self.clips[node] = Box(*bounds)

        for at, bounds, start, size in zip(lines["layoutIndex"], lines["bounds"], lines["start"], lines["length"]):
            units = strings[layout["text"][at]].encode("utf-16-le")[2 * start:2 * (start + size)]
            text = squeeze(units.decode("utf-16-le"))
            if text and styles[at][1] == "visible":
                self.runs[layout["nodeIndex"][at]].append(Run(text, Box(*bounds)))

    def below(self, node, name):
        found = [node] if self.names[node] == name else []
        return found + [match for child in self.children[node] for match in self.below(child, name)]

    def is_in_view(self, node, box):
        if node < 0:
            return shared_width(box, self.window) > box.width - 1
        is_cut = node in self.clips and shared_width(box, self.clips[node]) <= box.width - 1
        return not is_cut and self.is_in_view(self.parents[node], box)

    def runs_in(self, cell, name):
        """The words that are whole without scrolling sideways, in this cell's nodes of one kind."""
        nodes = self.below(cell, name)
        return [run for node in nodes for run in self.runs[node] if self.is_in_view(node, run.box)]


def read_table(tab):
    """For each line, each figure that can be read, after its label or its column's heading.

    Words that are cut off, out of view sideways or written over are left out.
    """
    page = Drawing(tab)
    [table] = page.below(0, "TABLE")
    headings = [cell for cell in page.below(table, "TH") if cell in page.boxes]
    drawn = page.runs_in(table, "#text") + page.runs_in(table, "::before")

    def label_of(cell):
        over = [it for it in headings if shared_width(page.boxes[it], page.boxes[cell]) > 1]
        return page.runs_in(cell, "::before") or [run for it in over for run in page.runs_in(it, "#text")]

    def read(runs):
        return "".join(run.text for run in runs if not any(is_over(run, other) for other in drawn))

    return [
        [(read(label_of(cell)), read(page.runs_in(cell, "#text"))) for cell in page.below(row, "TD")]
        for body in page.below(table, "TBODY") for row in page.below(body, "TR")
    ]


def expect_line(line, figures, where):
    wanted = [(squeeze(label), squeeze(figure)) for label, figure in figures]
    assert line == wanted, f"{where}, the table reads {line}, and not {wanted}"


def expect_no_sideways_scrolling(tab, where):
    """Looks at every box that the table is in, apart from the page behind a dialog."""
    too_wide = tab.run("""
        [...document.querySelectorAll(":has(.lines table):not(:has(dialog .lines))")]
            .filter(box => box.scrollWidth > box.clientWidth).map(box => box.className || box.tagName)
    """)
    assert not too_wide, f"{where}, {too_wide} can be scrolled sideways"
