.player { display: flex; flex-wrap: wrap; align-items: center; gap: 0.4rem 0.9rem }

.player button { min-width: 12rem }

.player input { flex: 1 1 7rem; width: auto }

.moment { flex: 0 1 16.5rem; font-size: 0.9rem; text-align: end }

.picture { overflow: hidden; border-radius: 0.6rem }

/* The columns line up with the river and the four terraces in the scene. */
.depths {
  display: grid;
  grid-template-columns: 120fr repeat(4, minmax(0, 170fr));
  gap: 0;
  margin: 0;
  padding-block: 0.35rem;
  color: #fff;
  background: #5d422c;
  font-size: clamp(0.7rem, 2vw, 0.95rem);
  line-height: 1.3;
  text-align: center;
}

dt { color: #ecdcc6; font-size: inherit; font-weight: 400 }

dd { margin: 0; font-weight: 700 }

@media (max-width: 40rem) {
  .moment { flex-basis: 100%; text-align: start }
}
