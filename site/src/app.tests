import test_tabs { css, open_tab }

test "the page draws a rug" with test_tabs { expect open_tab("/").count(css("svg.rug")) == 1 }
