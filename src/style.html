<style>
  body { font: 11pt/1.35 Georgia, serif; max-width: 180mm; margin: 0 auto; }
  section { break-after: page; padding: 6mm 0; }
  section:last-of-type { break-after: auto; }
  h1 { font-size: 17pt; margin: 0; }
  svg { display: block; max-width: 100%; height: auto; max-height: 200mm; margin: 5mm auto; }
  ul, ol { columns: 2; column-gap: 10mm; font-size: 9pt; padding-left: 9mm; }
  li { break-inside: avoid; }
</style>
