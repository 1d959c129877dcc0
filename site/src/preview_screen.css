.preview-bar { display: flex; flex-wrap: wrap; align-items: center; gap: .5rem 1.5rem }
h1 { display: flex; flex: 1 1 auto; align-items: center; gap: .6rem; margin: 0; font-size: 1.5rem }
label { display: flex; align-items: center; gap: .5rem; white-space: nowrap }
select { max-width: 12rem }

@media print { .preview-bar { display: none } }
