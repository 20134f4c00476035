test "every arm is a branch, and so is an else that isn't written" {
  source = [
    `{{#if late}}`,
    `{{#each items as item}}{{item.name}}{{/each}}`,
    `{{else if paid > 0}}`,
    `{{else}}`,
    `{{/if}}`,
  ].join("\n")

  expect parse(source).branches.map(branch => "{branch.line}: {branch.label}") == [
    "1: fixed text",
    "1: #if late",
    "2: #each items as item",
    "2: else of #each items as item",
    "3: else if paid > 0",
    "4: else of #if late",
  ]
}

test "a section's tag on a line of its own leaves no blank line" {
  [:choice(choice), :fresh_line] = parse(
    `  {{#if a}} ` + "\r\nyes\r\n\r\n" + `{{/if}}`
  ).body.nodes[..] else panic("that's one choice")
  expect choice.arms[0].section.nodes == [:wording("yes"), :wording("\n"), :wording("\n")]
}

test "a mistake is reported with its line" {
  mistake = each(
    `{{name`,
    `{name}}`,
    `{{}}`,
    `{{#if a}}`,
    `{{/if}}`,
    `{{else}}`,
    `{{#if a}}{{/each}}`,
    `{{#if a}}{{else}}{{else}}{{/if}}`,
    `{{#if a}}{{else}}{{else if b}}{{/if}}`,
    `{{#each a as b}}{{else if c}}{{/each}}`,
    "a\tb",
    "\u{1a}",
  )

  expect parse("Dear Ann,\n{mistake}\nYours") fails SyntaxError { line: 2, .. }
}

test "sections nest 32 deep, and no deeper" {
  expect parse(`{{#if a}}`.repeat(32) + `{{/if}}`.repeat(32)).branches.size == 65
  expect parse(`{{#if a}}`.repeat(33) + `{{/if}}`.repeat(33)) fails SyntaxError { .. }
}

const fragments: List<Text> = [
  `{{#if a}}`,
  `{{else if b}}`,
  `{{else}}`,
  `{{/if}}`,
  `{{#each a as b}}`,
  `{{/each}}`,
  `{{a}}`,
  `{{`,
  `}}`,
  "\n",
  "é",
]

type Fragment = Int where 0 <= it < 11

test "no order of tags makes the parser panic" (picks: List<Fragment>) {
  _ = parse(picks.map(pick => fragments[pick]).join("")) catch _ {}
}
