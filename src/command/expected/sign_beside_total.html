<!doctype html>
<html lang='en'><meta charset='utf-8'><title>Puzzle</title>
<style>
  body { font: 11pt/1.35 Georgia, serif; max-width: 180mm; margin: 0 auto; }
  section { break-after: page; padding: 6mm 0; }
  section:last-of-type { break-after: auto; }
  h1 { font-size: 17pt; margin: 0; }
  svg { display: block; max-width: 100%; height: auto; max-height: 200mm; margin: 5mm auto; }
  ul, ol { columns: 2; column-gap: 10mm; font-size: 9pt; padding-left: 9mm; }
  li { break-inside: avoid; }
</style>
<section>
<h1>Puzzle, no. 1 (seed 1)</h1>
<p>Grade: medium. Hardest deduction: range of a sum. 13 clues.</p>
<svg xmlns="http://www.w3.org/2000/svg" width="284" height="188" viewBox="0 0 284 188" font-family="sans-serif"><path d='M22 70h240M22 118h240M70 22v144M118 22v144M166 22v144M214 22v144' fill='none' stroke='#aaa'/><path d='M22 22h48M22 22v48M70 22h48M118 22h48M166 22h48M214 22h48M262 22v48M22 70v48M262 70v48M22 166h48M22 118v48M70 166h48M118 166h48M166 166h48M214 166h48M262 118v48' fill='none' stroke='#000' stroke-width='3' stroke-linecap='square'/><text x='11' y='50' font-size='11' text-anchor='middle' fill='#777'>1</text><text x='11' y='98' font-size='11' text-anchor='middle' fill='#777'>2</text><text x='11' y='146' font-size='11' text-anchor='middle' fill='#777'>3</text><text x='46' y='15' font-size='11' text-anchor='middle' fill='#777'>1</text><text x='94' y='15' font-size='11' text-anchor='middle' fill='#777'>2</text><text x='142' y='15' font-size='11' text-anchor='middle' fill='#777'>3</text><text x='190' y='15' font-size='11' text-anchor='middle' fill='#777'>4</text><text x='238' y='15' font-size='11' text-anchor='middle' fill='#777'>5</text><path d="M74 74L118 74M74 74L74 118M118 74L166 74M166 74L214 74M214 74L258 74M258 118L258 74M118 162L74 162M74 118L74 162M166 162L118 162M214 162L166 162M258 162L258 118M258 162L214 162" fill="none" stroke="#333" stroke-dasharray="4 3"/>
<rect x="72" y="72" width="23" height="12" fill="#fff"/>
<text x="73" y="82" font-size="11">100</text><circle cx="106" cy="70" r="9" fill="#fff"/>
<path d="M100 66L106 74L112 66" fill="none" stroke="#000" stroke-width="2"/><text x='46' y='55' font-size='24' text-anchor='middle' fill='#000' font-weight='bold'>12</text><text x='94' y='55' font-size='24' text-anchor='middle' fill='#000' font-weight='bold'>11</text><text x='142' y='55' font-size='24' text-anchor='middle' fill='#000' font-weight='bold'>16</text><text x='190' y='55' font-size='24' text-anchor='middle' fill='#000' font-weight='bold'>16</text><text x='238' y='55' font-size='24' text-anchor='middle' fill='#000' font-weight='bold'>12</text><text x='46' y='103' font-size='24' text-anchor='middle' fill='#000' font-weight='bold'>1</text><text x='142' y='103' font-size='24' text-anchor='middle' fill='#000' font-weight='bold'>11</text><text x='190' y='103' font-size='24' text-anchor='middle' fill='#000' font-weight='bold'>16</text><text x='238' y='103' font-size='24' text-anchor='middle' fill='#000' font-weight='bold'>15</text><text x='46' y='151' font-size='24' text-anchor='middle' fill='#000' font-weight='bold'>7</text><text x='142' y='151' font-size='24' text-anchor='middle' fill='#000' font-weight='bold'>9</text><text x='190' y='151' font-size='24' text-anchor='middle' fill='#000' font-weight='bold'>14</text><text x='238' y='151' font-size='24' text-anchor='middle' fill='#000' font-weight='bold'>12</text></svg>
<ul><li>Fill each cell with a digit from 1 to 16.</li>
<li>The digits inside a dashed outline add up to its small number, with no repeats.</li>
<li>Each sign between two cells points at the smaller digit.</li>
</ul>
<p>A name such as r2c5 means row 2, column 5.</p>
</section>
