<!doctype html>
<html lang='en'><meta charset='utf-8'><title>Puzzle</title>
<style>
  body { font: 11pt/1.35 Georgia, serif; max-width: 180mm; margin: 0 auto; }
  section { break-after: page; padding: 6mm 0; }
  section:last-of-type { break-after: auto; }
  h1 { font-size: 17pt; margin: 0; }
  svg { display: block; max-width: 100%; height: auto; max-height: 200mm; margin: 5mm auto; }
  ul, ol { columns: 2; column-gap: 10mm; font-size: 9pt; padding-left: 9mm; }
  li { break-inside: avoid; }
</style>
<section>
<h1>Puzzle, no. 1 (seed 1)</h1>
<p>Grade: expert. Hardest deduction: y-wing. 3 clues.</p>
<svg xmlns="http://www.w3.org/2000/svg" width="284" height="284" viewBox="0 0 284 284" font-family="sans-serif"><path d='M22 22h48v48h-48zM70 70h48v48h-48zM118 118h16v48h-16zM166 166h48v48h-48zM214 214h48v48h-48z' fill='#f2c94c' fill-opacity='0.35'/><path d='M214 22h48v48h-48zM166 70h48v48h-48zM134 118h16v48h-16zM70 166h48v48h-48zM22 214h48v48h-48z' fill='#56ccf2' fill-opacity='0.35'/><path d='M118 70h48v48h-48zM150 118h16v48h-16zM166 118h48v48h-48z' fill='#6fcf97' fill-opacity='0.35'/><path d='M22 70h240M22 118h240M22 166h240M22 214h240M70 22v240M118 22v240M166 22v240M214 22v240' fill='none' stroke='#aaa'/><path d='M22 22h48M22 22v48M70 22h48M118 22h48M166 22h48M214 22h48M262 22v48M22 70v48M262 70v48M22 118v48M262 118v48M22 166v48M262 166v48M22 262h48M22 214v48M70 262h48M118 262h48M166 262h48M214 262h48M262 214v48' fill='none' stroke='#000' stroke-width='3' stroke-linecap='square'/><text x='11' y='50' font-size='11' text-anchor='middle' fill='#777'>1</text><text x='11' y='98' font-size='11' text-anchor='middle' fill='#777'>2</text><text x='11' y='146' font-size='11' text-anchor='middle' fill='#777'>3</text><text x='11' y='194' font-size='11' text-anchor='middle' fill='#777'>4</text><text x='11' y='242' font-size='11' text-anchor='middle' fill='#777'>5</text><text x='46' y='15' font-size='11' text-anchor='middle' fill='#777'>1</text><text x='94' y='15' font-size='11' text-anchor='middle' fill='#777'>2</text><text x='142' y='15' font-size='11' text-anchor='middle' fill='#777'>3</text><text x='190' y='15' font-size='11' text-anchor='middle' fill='#777'>4</text><text x='238' y='15' font-size='11' text-anchor='middle' fill='#777'>5</text><text x='142' y='199' font-size='24' text-anchor='middle' fill='#000' font-weight='bold'>4</text><text x='46' y='247' font-size='24' text-anchor='middle' fill='#000' font-weight='bold'>1</text><text x='94' y='247' font-size='24' text-anchor='middle' fill='#000' font-weight='bold'>5</text></svg>
<ul><li>Fill each cell with a digit from 1 to 5.</li>
<li>No digit repeats in a row.</li>
<li>No digit repeats in a column.</li>
<li>No digit repeats on either long diagonal.</li>
<li>No digit repeats in region 1: r2c3 r3c3 r3c4.</li>
<li>r1c2 + r4c1 = 7.</li>
</ul>
<p>A name such as r2c5 means row 2, column 5.</p>
</section>
